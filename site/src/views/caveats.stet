// What the answer takes on trust, with a way to go and check each thing.
import ../explaining { guess_caveat, problem_caveat }
import ../workspace

pub view Caveats(on.visit: Text) {
  if problem_caveat(workspace.intake) is some(caveat) {
    <p class="alert danger caveat">
      <span>"{caveat} " <button class="link" on.click={on.visit("paste")}>"See why"</button></span>
    </p>
  }
  if guess_caveat(workspace.intake) is some(caveat) {
    <p class="alert warning caveat">
      <span>
        "{caveat} " <button class="link" on.click={on.visit("recognize")}>"Check"</button>
      </span>
    </p>
  }
}
