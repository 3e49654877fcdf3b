// The state of the survey that's under way.
import ./cloud { CloudId }
import ./game { Game }

// Everyone starts with this cloud, where the first beacon bends plainly.
const first_cloud = CloudId { level: :spark, number: 3 }

pub var current = Game(first_cloud)
