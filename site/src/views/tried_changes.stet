// The switches that she has flipped.
import ../visit
import ../words

// The switches aren't printed, so a verdict that may depend on them carries this.
pub view TriedChanges() {
  if visit.flips.is_empty() { return }

  <div id="tried" class="alert warning">
    "Worked out with changes that you tried: {visit.flips.map(words.flip).join(", ")}."
  </div>
}
