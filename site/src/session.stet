// The state of the page: the evening that's being played, and where the player is in it.
import ./rules/evening { Evening }
import ./rules/odds { Height, highest_height, lowest_height }
import ./rules/troupe { Place }

const starting_height = 90

pub var evening = Evening(1)
pub var place: Place = 0
pub var height: Height = starting_height

pub live dancer = @evening.dancers[@place]

// The stick stops at the ends of its range.
pub fn move_hat(inches: Int) { @height = inches.clamp(lowest_height, highest_height) }
