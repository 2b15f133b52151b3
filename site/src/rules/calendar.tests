fn sea_on(date: Str) -> SeaNumber? { sea_of((try Date.parse(date)).day_number()) }

test sea_on {
  "2027-01-01" => 1
  "2027-03-01" => 60
  "2028-01-01" => 366
  "2026-12-31" => 9999
  "2054-05-17" => 9999
  "2054-05-18" => 1
}
