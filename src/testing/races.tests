// People acting at once.
import tasks
import server/scenarios { Call, Reply }

// Sends the calls, each from a client's `new_call`, at the same time. The scene is played again for
// each order that's tried. The replies are in the order of `racers`.
pub fn race(racers: [Call]) -> List<Reply> {
  simulate(only: [], () => tasks.map_index(racers.size, i => racers[i].send()))
}
