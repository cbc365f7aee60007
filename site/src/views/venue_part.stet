import ../cup/cup_parts { CupPart }
import ../game
import ../practice/practice_parts { PracticePart }
import ./part { Part }

// This is where the views choose between practice and the Cup. The views round it stay as they are
// when the player goes from one to the other, and so keep their state, such as the list's order.
pub view VenuePart(part: Part) {
  match game.venue {
    :practice(_) => <PracticePart part={part}/>
    :cup => <CupPart part={part}/>
  }
}
