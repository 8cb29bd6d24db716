{"type":"charity","name":"shelter"}
{"type":"volunteer","name":"ann"}
{"type":"volunteer","name":"bob"}
{"type":"role","charity":"shelter","name":"driver","on":"2026-01-01","checks":[],"observations":0,"supervised_sessions":3}
{"type":"appointment","volunteer":"ann","charity":"shelter","role":"driver","on":"2026-01-01"}
{"type":"appointment","volunteer":"ann","charity":"shelter","role":"driver","on":"2026-06-08","until":"2026-06-14"}
{"type":"appointment","volunteer":"bob","charity":"shelter","role":"driver","on":"2026-01-01","until":"2026-06-30"}
{"type":"appointment","volunteer":"bob","charity":"shelter","role":"driver","on":"2026-07-01"}
{"type":"appointment_ended","volunteer":"bob","charity":"shelter","role":"driver","on":"2026-05-20"}
