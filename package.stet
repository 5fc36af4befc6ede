stet 55

limits
  // Only C calls these. Otherwise a new function could replace a quarantine with an empty one, lower
  // a limit unasked, make up a free, a renewal or a tick, or release a granule and not hand it back.
  nobody may use quarantine.Quarantine.new
  nobody may use quarantine.Quarantine.set_budget
  nobody may use quarantine.Quarantine.set_history_limit
  nobody may use quarantine.Quarantine.hold
  nobody may use quarantine.Quarantine.hold_with_site
  nobody may use quarantine.Quarantine.renew
  nobody may use quarantine.Quarantine.release
