{"type":"charity","name":"shelter"}
{"type":"volunteer","name":"ann"}
{"type":"volunteer","name":"bob"}
{"type":"role","charity":"shelter","name":"driver","on":"2025-01-01","checks":[],"observations":0,"supervised_sessions":3,"sessions_valid_months":6}
{"type":"role","charity":"shelter","name":"driver","on":"2026-08-01","checks":[],"observations":0,"supervised_sessions":3,"sessions_valid_months":12}
{"type":"appointment","volunteer":"bob","charity":"shelter","role":"driver","on":"2025-01-01"}
{"type":"session","id":"4","volunteer":"ann","supervisor":"bob","charity":"shelter","role":"driver","kind":"supervised","on":"2026-03-10"}
{"type":"session","id":"1","volunteer":"ann","supervisor":"bob","charity":"shelter","role":"driver","kind":"supervised","on":"2025-02-10"}
{"type":"session","id":"3","volunteer":"ann","supervisor":"bob","charity":"shelter","role":"driver","kind":"supervised","on":"2025-12-20"}
{"type":"session","id":"2","volunteer":"ann","supervisor":"bob","charity":"shelter","role":"driver","kind":"supervised","on":"2025-08-15"}
