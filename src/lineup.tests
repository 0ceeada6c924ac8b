// For roster.tests, which can't see this field.
pub fn indexes_any_reading(lineup: Lineup) -> Bool { not lineup.by_reading.is_empty() }
