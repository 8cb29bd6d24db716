{"type":"charity","name":"shelter"}
{"type":"volunteer","name":"ann"}
{"type":"role","charity":"shelter","name":"driver","on":"2025-01-01","checks":[{"kind":"background","needed_for":"observing","valid_months":14},{"kind":"background","needed_for":"independent","valid_months":12},{"kind":"background","needed_for":"independent"}],"observations":0,"supervised_sessions":0,"max_days_away":30}
{"type":"check","id":"S1","volunteer":"ann","issuer":"shelter","kind":"background","source":"agency","outcome":"passed","on":"2025-06-20"}
{"type":"away","volunteer":"ann","on":"2026-03-01"}
{"type":"returned","volunteer":"ann","on":"2026-03-05"}
{"type":"away","volunteer":"ann","on":"2026-03-01","until":"2026-08-01"}
