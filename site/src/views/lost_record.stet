// Owns up to a saved record that couldn't be read.
import ../record
import ../rules/source { Source }

pub view LostRecord(source: Source) {
  if record.was_lost(source) {
    <p class="lost-record alert warning" role="status">
      "Your saved record couldn't be read, so the drill has started again at level 1."
    </p>
  }
}
