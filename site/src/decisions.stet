// Stops a press once if the record that it decides on has changed since the person looked. The
// wording of abilities has a stop of its own, and rewordings.stet says how the two go together.
import calls
import calls { CallError, Seen }
import ../../src/account

var is_signing_in = false

// Signing in brings all that has changed since the session ended. It's a save, so
// `calls.deciding_on` would take all of that for the person's own change, and stop nothing.
pub fn sign_in(email: Text, password: Text) {
  @is_signing_in = true
  on_exit(() => { @is_signing_in = false })
  await Server.account.sign_in(email, password)
}

// Use this in place of `calls.deciding_on`, in the view that shows the record.
pub helper deciding_on<T: Owned + Copy + Equal>(shown: T) {
  // What they saw before a sign-in that changed it. The next press rests on this, so it's stopped.
  var before_sign_in: T? = none
  live decision = calls.deciding_on(@before_sign_in else shown)

  task remember {
    restart on @is_signing_in, shown

    if @is_signing_in {
      if @before_sign_in is none { @before_sign_in = shown }
    } else if @before_sign_in == shown {
      @before_sign_in = none
    }
  }

  pub fn send(mutation: fn(Seen<T>) fails CallError) {
    await mutation(@decision.seen) catch error {
      // A press that got no answer, or met the end of another session, hasn't been stopped yet.
      if error.kind is :invalid | :forbidden | :not_found { @before_sign_in = none }
      fail error
    }
  }
}
