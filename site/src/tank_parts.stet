// The parts that show a tank, on its card and on its own screen.

// A tank's strengths, with the ones that it has been through filled in.
pub view LadderSteps(ladder: [Int], strength: Int) {
  <ol class="ladder" aria-label="Strengths">
    for step in ladder {
      <li class.reached={step <= strength} aria-current={if step == strength { "step" }}>
        "{step}%"
      </li>
    }
  </ol>
}
