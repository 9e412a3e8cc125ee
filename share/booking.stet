// A booked dog as one reader is shown it, and what their page sends back to act on it.
import ./dog_profile { Profile }

pub data Booking {
  dog_id: Text,
  profile: Profile,
  handler: Text,
  handler_number: Int,  // tells a session's handlers apart, even if they have the same name
  hand_overs: Int,
  is_mine: Bool,
  may_change: Bool,
  may_remove: Bool,
  may_hand_over: Bool,
}

// Names a dog as it was shown, which changes if it's edited or handed over.
pub data DogVersion { id: Text, profile: Profile, hand_overs: Int }

// The server compares this with the saved dog's, from `Dog.version`.
pub fn Booking.version(self) -> DogVersion {
  DogVersion { id: @dog_id, profile: @profile, hand_overs: @hand_overs }
}
