// How reasons and referrals speak of the land that's being divided.

import ./fraction { Fraction }
import ./referral { Referral }
import ./tree { Member }

pub type Phrases {
  // What reasons and referrals have in their own `estate`.
  pub readonly estate: Text?,
  pub readonly land: Text,
  // This goes into a sentence as it is, so it's empty or begins with a space.
  pub readonly from_land: Text,
  all_of_land: Text,
  referral_opening: Text,
}

// For a family with no later births or deaths, where there's no need to say whose estate it is.
pub fn Phrases.for_the_plot() -> Phrases {
  Phrases {
    estate: none,
    land: "the plot",
    from_land: "",
    all_of_land: "the whole plot",
    referral_opening: "",
  }
}

pub fn Phrases.for_estate_of(deceased: Member) -> Phrases {
  land = deceased.estate_name()
  Phrases {
    estate: deceased.person.id,
    land,
    from_land: " from {land}",
    all_of_land: "the whole of {land}",
    referral_opening: "{land} can't be divided. ",
  }
}

pub fn Phrases.part_of_land(self, share: Fraction) -> Text {
  if share.is_one() { @all_of_land } else { "{share} of {@land}" }
}

// Returns the referral as the clerk gets it.
pub fn Phrases.applied_to(self, take referral: Referral) -> Referral {
  claim result.kind == referral.kind

  Referral { ..referral, message: @referral_opening + referral.message, estate: @estate }
}
