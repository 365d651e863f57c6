// The handout or the slips that she has chosen. They're drawn once to preview, and once to print.
import ../state/desk
import ./sheet { HandoutSheet }
import ./slip_sheet { SlipSheet }

pub view ChosenSheets(id: HtmlName) {
  if desk.printout == :handout {
    <HandoutSheet id={id} handout={desk.handout} is_large_type={desk.is_large_type}/>
  }
  for index, slip in desk.slips key index {
    <SlipSheet slip={slip} is_large_type={desk.is_large_type}/>
  }
}
