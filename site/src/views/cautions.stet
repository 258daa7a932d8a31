// Says how far the figures can be trusted.
import ../state

pub view Cautions() {
  live cautions = state.open.cautions()

  if not @cautions.is_empty() {
    <p class="alert warning cautions">{@cautions.join(" ")}</p>
  }
}
