// Makes every cloud that there is, which shows that each search ends, and checks that none has
// changed under the saves and links that name it. It takes several minutes, so the gate leaves it.
import crc
import parallel
import ../site/src/rules/cloud { Cloud, CloudId, Level }

const clouds_per_level = 99_999

table published_checksum(level: Level) -> u32 {
  :spark   => 2659175625
  :twins   => 1134852915
  :nursery => 2671917469
  :deep    => 754026914
}

fn listing(id: CloudId) -> Text {
  Cloud(id).planets.masses.map((site, mass) => "{mass} at {site.name()}").sorted().join(", ")
}

fn main() -> u8 {
  var has_changed = false
  for level in Level.all {
    listings =
      parallel.filled_by(clouds_per_level, index => listing(CloudId { level, number: index + 1 }))
    checksum = crc.crc32(0, listings.join("\n"))
    is_same = checksum == published_checksum(level)
    Console.print("{level.title}: {checksum}, {if is_same { "as published" } else { "CHANGED" }}")
    if not is_same { has_changed = true }
  }

  if has_changed { 1 } else { 0 }
}
