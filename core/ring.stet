// The books of one feed: its frames, and which of them the producer is drawing on.
import ./costs { Count }
import ./mapping { MappingId }
import ./space { SpaceId }

pub type Ring {
  pub readonly producer: SpaceId,
  pub readonly mappings: List<MappingId>,  // The producer's mapping of each frame.
  pub readonly claimed: Size? = none,
  pub readonly published: Count = 0,
  next: Size = 0,  // Where the next claim starts to look.
}

pub fn Ring.new(producer: SpaceId, take mappings: List<MappingId>) -> Ring {
  require mappings.size >= 2

  Ring { producer, mappings }
}

pub fn Ring.claim_frame(edit self) -> Size {
  @claimed = @next
  @next
}

// Returns the publication's number.
pub fn Ring.publish(edit self) -> Count {
  frame = @claimed.take() else panic("a frame is claimed before it's published")
  @next = (frame + 1) % @mappings.size
  @published += 1
  @published - 1
}
