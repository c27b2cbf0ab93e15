// The day as it stands.
import ./sample

pub live today = sample.morning().at(sample.first_visit)
