{"type":"charity","name":"pantry"}
{"type":"volunteer","name":"ann"}
{"type":"volunteer","name":"bob"}
{"type":"volunteer","name":"cy"}
{"type":"role","charity":"pantry","name":"driver","on":"2026-01-01","checks":[],"observations":0,"supervised_sessions":2}
{"type":"appointment","volunteer":"bob","charity":"pantry","role":"driver","on":"2026-01-01"}
{"type":"session","id":"A1","volunteer":"ann","supervisor":"bob","charity":"pantry","role":"driver","kind":"supervised","on":"2026-03-02"}
{"type":"session","id":"A2","volunteer":"ann","supervisor":"bob","charity":"pantry","role":"driver","kind":"supervised","on":"2026-03-02"}
{"type":"session","id":"C1","volunteer":"cy","supervisor":"ann","charity":"pantry","role":"driver","kind":"supervised","on":"2026-03-09"}
{"type":"session","id":"A3","volunteer":"ann","supervisor":"bob","charity":"pantry","role":"driver","kind":"supervised","on":"2026-03-16"}
{"type":"session","id":"C2","volunteer":"cy","supervisor":"ann","charity":"pantry","role":"driver","kind":"supervised","on":"2026-03-23"}
