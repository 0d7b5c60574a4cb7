// What a client is told when a household refuses a change.
import error
import ./household { Refusal }

pub fn to_error(refusal: Refusal) -> error.Error {
  match refusal {
    :no_such_device => error.not_found("There's no such device.")
    :not_watching => error.new(404, "This device isn't watching anything.", code: "not_watching")
    :report_again =>
      error.conflict("Start watching again, to say where this device is.", code: "report_again")
    :no_passes_left =>
      error.conflict("All of the year's travel passes are used.", code: "no_passes_left")
    :has_pass => error.conflict("This device already has a travel pass.", code: "has_pass")
    :no_pass => error.conflict("This device has no travel pass.", code: "no_pass")
    :too_late => error.conflict("This pass began 24 hours ago or more.", code: "too_late")
    :pass_used => error.conflict("This pass has already let the device watch.", code: "pass_used")
    :unused_network =>
      error.conflict("Start watching on that network first.", code: "unused_network")
    :no_corrections_left => error.conflict(
      "Only support can change the home again this year.",
      code: "no_corrections_left",
    )
    :no_exception => error.new(404, "This device has no exception.", code: "no_exception")
    :too_many_devices => error.conflict("Remove a device first.", code: "too_many_devices")
    :no_such_place => error.not_found("That place isn't set.")
    :no_home => error.conflict("We're still learning where home is.", code: "no_home")
    :is_home => error.conflict("That network is the home.", code: "is_home")
    :place_exists => error.conflict("That network is the other place.", code: "place_exists")
    :no_place_changes_left => error.conflict(
      "Only support can name another place this year.",
      code: "no_place_changes_left",
    )
  }
}
