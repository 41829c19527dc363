// The state of the interface, and what the user can do to it. There are no ports here.
import ./spectrum { Spectrum }
import ./viewport { Viewport }

pub data App {
  name: Text,
  // The state is copied for each event, so the measurements are shared.
  spectrum: Frozen<Spectrum>,
  window: Viewport,
}

pub fn App.new(take name: Text, take measured: Spectrum) -> App {
  window = Viewport.new(measured)
  App { name, spectrum: Frozen.of(measured), window }
}
