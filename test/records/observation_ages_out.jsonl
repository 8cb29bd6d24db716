{"type":"charity","name":"shelter"}
{"type":"volunteer","name":"ann"}
{"type":"volunteer","name":"bob"}
{"type":"role","charity":"shelter","name":"driver","on":"2025-01-01","checks":[],"observations":1,"supervised_sessions":2,"sessions_valid_months":12}
{"type":"appointment","volunteer":"bob","charity":"shelter","role":"driver","on":"2025-01-01"}
{"type":"session","id":"1","volunteer":"ann","supervisor":"bob","charity":"shelter","role":"driver","kind":"observation","on":"2025-05-01"}
{"type":"session","id":"2","volunteer":"ann","supervisor":"bob","charity":"shelter","role":"driver","kind":"supervised","on":"2026-04-23"}
{"type":"session","id":"3","volunteer":"ann","supervisor":"bob","charity":"shelter","role":"driver","kind":"supervised","on":"2026-04-30"}
{"type":"session","id":"4","volunteer":"ann","supervisor":"bob","charity":"shelter","role":"driver","kind":"supervised","on":"2026-05-01"}
