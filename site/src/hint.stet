import ./machine/labels { name_of }
import ./rules/advice { Advice }
import ./rules/grid { Lights }

pub view Hint(advice: Advice, lit: Lights, on.take_back: Size) {
  match advice {
    :drop(step)
      if lit.has(step.cell) => "Drop on {name_of(step.cell)}, and carry {step.heading.name}."
    :drop(step) => "Light {name_of(step.cell)}."
    :take_back(count) | :unsure(count) => {
      if advice is :unsure(_) {
        "The machine can't tell if par is still in reach. "
      } else {
        "Par looks out of reach from here. "
      }
      <button class="link" on.click={on.take_back(count)}>
        "Take back {count.with_noun("drop", "drops")}"
      </button>
    }
  }
}
