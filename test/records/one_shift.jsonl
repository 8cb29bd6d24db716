{"type":"charity","name":"pantry"}
{"type":"volunteer","name":"ann"}
{"type":"volunteer","name":"bob"}
{"type":"role","charity":"pantry","name":"driver","on":"2026-01-01","checks":[],"observations":1,"supervised_sessions":3}
{"type":"appointment","volunteer":"bob","charity":"pantry","role":"driver","on":"2026-01-01"}
{"type":"session","id":"O1","volunteer":"ann","supervisor":"bob","charity":"pantry","role":"driver","kind":"observation","on":"2026-03-02"}
{"type":"session","id":"S9","volunteer":"ann","supervisor":"bob","charity":"pantry","role":"driver","kind":"supervised","on":"2026-03-09"}
{"type":"session","id":"S2","volunteer":"ann","supervisor":"bob","charity":"pantry","role":"driver","kind":"supervised","on":"2026-03-09"}
{"type":"session","id":"S5","volunteer":"ann","supervisor":"bob","charity":"pantry","role":"driver","kind":"supervised","on":"2026-03-09"}
