// The storm that the page's link names, until it has been played or a day is picked up.
import router
import ./invitation { Invitation }
import ./rules/storm { Rain, Seed }

pub var invitation = Invitation.read(router.query("rain"), router.query("storm"))

// The link waits while another rain is chosen.
pub fn seed_in(rain: Rain) -> Seed? {
  if @invitation?.rain == rain { @invitation?.seed } else { none }
}

pub fn set_aside() { @invitation = none }
