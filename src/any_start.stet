// A start as one value, for the proofs that follow a household through several calls.
import ./device { Playback }
import ./evidence { Network }
import ./household { Decision, Household }
import ./schedule { Schedule }

pub data Start { id: Text, network: Network, wanted: Playback, on_air: Schedule, at: Moment }

pub fn Start.send(self, edit household: Household) -> Decision {
  household.start_watching(@id, @network, @wanted, @on_air, @at)
}
