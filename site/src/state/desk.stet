// What the librarian is looking at. None of this is saved.
import ../rules/handout { handout_for }
import ./ribbon

var chosen_meeting = 0

pub live guide = ribbon.previewed
pub live meeting = min(@chosen_meeting, @guide.meeting_count() - 1)
pub live handout = handout_for(@guide, @meeting)

pub fn choose_meeting(index: Int) { @chosen_meeting = index }
