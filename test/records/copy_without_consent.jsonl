{"type":"charity","name":"pantry"}
{"type":"charity","name":"shelter"}
{"type":"charity","name":"clinic"}
{"type":"volunteer","name":"ann"}
{"type":"check","id":"P1","volunteer":"ann","issuer":"pantry","kind":"background","source":"Records Office","outcome":"passed","on":"2026-01-05"}
{"type":"consent","volunteer":"ann","issuer":"pantry","recipient":"shelter","subject":"background","on":"2026-01-10"}
{"type":"consent","volunteer":"ann","issuer":"pantry","recipient":"clinic","subject":"background","on":"2026-01-10"}
{"type":"borrowing","id":"S1","copy_of":"P1","charity":"shelter","on":"2026-03-01"}
{"type":"borrowing","id":"C1","copy_of":"S1","charity":"clinic","on":"2026-03-05"}
{"type":"borrowing","id":"P2","copy_of":"C1","charity":"pantry","on":"2026-04-01"}
{"type":"consent_withdrawn","volunteer":"ann","issuer":"pantry","recipient":"shelter","subject":"background","on":"2026-02-01"}
{"type":"consent_withdrawn","volunteer":"ann","issuer":"pantry","recipient":"clinic","subject":"background","on":"2026-03-06"}
