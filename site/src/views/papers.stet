// The handout or the slips that she has chosen. They're drawn once to preview, and once to print.
import ../state/desk
import ./sheet { Sheet }
import ./slip_sheet { SlipSheet }

pub view Papers(id: HtmlName) {
  if desk.papers == :handout {
    <Sheet id={id} handout={desk.handout} is_large_print={desk.is_large_print}/>
  }
  for index, slip in desk.slips key index {
    <SlipSheet slip={slip} is_large_print={desk.is_large_print}/>
  }
}
