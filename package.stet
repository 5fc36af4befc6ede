stet 55

limits
  // Only C calls these. Otherwise a new function could replace a quarantine with an empty one, or
  // release a granule and not hand it back.
  nobody may use quarantine.Quarantine.new, quarantine.Quarantine.release
