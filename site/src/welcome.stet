// What a visitor sees: how the register works, and the form to sign in.
import ../../share/needs { quorum }
import ../../src/state { Sketch }
import ./sign_in { SignInForm }
import ./sketches { KindSketch }

pub view Welcome() {
  <main class="welcome">
    <div class="stack">
      <div class="sketches">
        for sketch in Sketch.all if sketch is not :plain key sketch {
          <KindSketch sketch={sketch}/>
        }
      </div>
      <h1>"Ready for the shared library"</h1>
      <ol>
        <li><strong>"Register what your team has built,"</strong>" and tick what it can do."</li>
        <li>
          <strong>"When {quorum} teams need the same thing,"</strong>
          " it's suggested for a shared version."
        </li>
        <li><strong>"See whether you can switch,"</strong>" and exactly what you'd lose."</li>
      </ol>
    </div>
    <SignInForm/>
  </main>
}
