// Owns up to a saved record or setup that couldn't be read.
import ../plant
import ../record
import ../rules/source { Source }

pub view LostRecord(source: Source) {
  if record.was_lost(source) {
    <p class="lost-record alert warning" role="status">
      "Your saved record couldn't be read, so the drill has started again at level 1."
    </p>
  }
}

pub view BrokenSetup() {
  if plant.is_broken {
    <p class="broken-setup alert warning" role="status">
      "Your saved plant setup can't be used, so new rounds use the practice panel."
    </p>
  }
}
