{"type":"charity","name":"pantry"}
{"type":"charity","name":"shelter"}
{"type":"charity","name":"clinic"}
{"type":"volunteer","name":"ann"}
{"type":"volunteer","name":"bob"}

{"type":"role","charity":"pantry","name":"driver","on":"2026-01-01","checks":[{"kind":"background","needed_for":"observing","valid_months":36}],"observations":1,"supervised_sessions":2}
{"type":"role","charity":"shelter","name":"driver","on":"2026-01-01","checks":[{"kind":"background","needed_for":"observing","valid_months":12},{"kind":"reference","needed_for":"independent","count":2}],"observations":1,"supervised_sessions":3,"sessions_from":[{"charity":"pantry","role":"driver"}],"max_days_away":90}
{"type":"role","charity":"clinic","name":"greeter","on":"2026-01-01","checks":[{"kind":"background","needed_for":"observing"}],"observations":1,"supervised_sessions":1}
{"type":"acceptance","charity":"shelter","issuer":"pantry","kind":"background","on":"2026-01-01"}
{"type":"acceptance","charity":"shelter","issuer":"pantry","kind":"reference","on":"2026-01-01"}
{"type":"acceptance","charity":"clinic","issuer":"shelter","kind":"background","on":"2026-01-01"}

{"type":"check","id":"P1","volunteer":"bob","issuer":"pantry","kind":"background","source":"Records Office","outcome":"passed","on":"2026-01-05"}
{"type":"appointment","volunteer":"bob","charity":"pantry","role":"driver","on":"2026-01-05"}
{"type":"away","volunteer":"bob","on":"2026-03-15"}
{"type":"returned","volunteer":"bob","on":"2026-03-20"}

{"type":"check","id":"P2","volunteer":"ann","issuer":"pantry","kind":"background","source":"Records Office","outcome":"passed","on":"2026-02-10"}
{"type":"check","id":"P3","volunteer":"ann","issuer":"pantry","kind":"reference","source":"Dr Rao","outcome":"passed","on":"2026-02-12"}
{"type":"session","id":"1","volunteer":"ann","supervisor":"bob","charity":"pantry","role":"driver","kind":"observation","on":"2026-03-02"}
{"type":"session","id":"2","volunteer":"ann","supervisor":"bob","charity":"pantry","role":"driver","kind":"supervised","on":"2026-03-09"}
{"type":"session","id":"3","volunteer":"ann","supervisor":"bob","charity":"pantry","role":"driver","kind":"supervised","on":"2026-03-16"}
{"type":"session","id":"4","volunteer":"ann","supervisor":"bob","charity":"pantry","role":"driver","kind":"supervised","on":"2026-03-23"}

{"type":"consent","volunteer":"ann","issuer":"pantry","recipient":"shelter","subject":"background","on":"2026-04-01"}
{"type":"consent","volunteer":"ann","issuer":"pantry","recipient":"shelter","subject":"sessions","on":"2026-04-01"}
{"type":"borrowing","id":"S1","copy_of":"P2","charity":"shelter","on":"2026-04-02"}
{"type":"consent","volunteer":"ann","issuer":"shelter","recipient":"clinic","subject":"background","on":"2026-05-01"}
