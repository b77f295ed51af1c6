month,peak_kw,start
2026-04,231.5,2026-04-14T10:30:00-04:00
2026-05,268,
2026-06,342.25,2026-06-23T15:00:00-04:00
