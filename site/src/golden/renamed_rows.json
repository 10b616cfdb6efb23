{
 "entry/draft/own-uqYT4Tgyh1W-NQB6KaaD7aq-nzUsLrfei85yTcqmUWA": "{\"id\":\"own-uqYT4Tgyh1W-NQB6KaaD7aq-nzUsLrfei85yTcqmUWA\",\"fact\":{\"draft\":[{\"at\":{\"x\":-200,\"y\":0},\"notch\":0},{\"at\":{\"x\":0,\"y\":0},\"notch\":0},{\"at\":{\"x\":200,\"y\":0},\"notch\":0}]}}",
 "entry/draft/own-uqYT4Tgyh1W-NQB6KaaD7aq-nzUsLrfei85yTcqmUWA.2": "{\"id\":\"own-uqYT4Tgyh1W-NQB6KaaD7aq-nzUsLrfei85yTcqmUWA.2\",\"fact\":{\"draft\":[{\"at\":{\"x\":-200,\"y\":0},\"notch\":0},{\"at\":{\"x\":0,\"y\":0},\"notch\":0},{\"at\":{\"x\":240,\"y\":0},\"notch\":0}]}}",
 "entry/draft/own-uqYT4Tgyh1W-NQB6KaaD7aq-nzUsLrfei85yTcqmUWA.3": "{\"id\":\"own-uqYT4Tgyh1W-NQB6KaaD7aq-nzUsLrfei85yTcqmUWA.3\",\"fact\":{\"draft\":[{\"at\":{\"x\":-400,\"y\":0},\"notch\":0},{\"at\":{\"x\":0,\"y\":0},\"notch\":0},{\"at\":{\"x\":380,\"y\":0},\"notch\":0}]}}",
 "entry/opened": "{\"id\":\"own-uqYT4Tgyh1W-NQB6KaaD7aq-nzUsLrfei85yTcqmUWA.3\",\"fact\":\"opened\"}",
 "entry/order/own-uqYT4Tgyh1W-NQB6KaaD7aq-nzUsLrfei85yTcqmUWA": "{\"id\":\"own-uqYT4Tgyh1W-NQB6KaaD7aq-nzUsLrfei85yTcqmUWA\",\"fact\":{\"shelved\":[\"WyJSb3ciLFtbIkEiLHsiY3JhdGUiOlsxMCwxMF19LGZhbHNlLFtdLFstMjAwLDAsMF0sWy00MDAsMCwwXV0sWyJCIix7ImNyYXRlIjpbMTAsMTBdfSxmYWxzZSxbXSxbMCwwLDBdLFswLDAsMF1dLFsiQyIseyJjcmF0ZSI6WzEwLDEwXX0sZmFsc2UsW10sWzIwMCwwLDBdLFs0MDAsMCwwXV1dXQ\",{\"earlier_count\":0,\"at\":\"2027-03-01T09:00:00.000252Z\"}]}}",
 "entry/order/own-uqYT4Tgyh1W-NQB6KaaD7aq-nzUsLrfei85yTcqmUWA.2": "{\"id\":\"own-uqYT4Tgyh1W-NQB6KaaD7aq-nzUsLrfei85yTcqmUWA.2\",\"fact\":{\"shelved\":[\"WyJSb3ciLFtbIkEiLHsiY3JhdGUiOlsxMCwxMF19LGZhbHNlLFtdLFstMjAwLDAsMF0sWy00MDAsMCwwXV0sWyJCIix7ImNyYXRlIjpbMTAsMTBdfSxmYWxzZSxbXSxbMCwwLDBdLFswLDAsMF1dLFsiQyIseyJjcmF0ZSI6WzEwLDEwXX0sZmFsc2UsW10sWzIwMCwwLDBdLFs0MDAsMCwwXV1dXQ.2\",{\"earlier_count\":0,\"at\":\"2027-03-01T09:00:00.001252Z\"}]}}",
 "entry/order/own-uqYT4Tgyh1W-NQB6KaaD7aq-nzUsLrfei85yTcqmUWA.3": "{\"id\":\"own-uqYT4Tgyh1W-NQB6KaaD7aq-nzUsLrfei85yTcqmUWA.3\",\"fact\":{\"shelved\":[\"WyJSb3ciLFtbIkEiLHsiY3JhdGUiOlsxMCwxMF19LGZhbHNlLFtdLFstMjAwLDAsMF0sWy00MDAsMCwwXV0sWyJCIix7ImNyYXRlIjpbMTAsMTBdfSxmYWxzZSxbXSxbMCwwLDBdLFswLDAsMF1dLFsiQyIseyJjcmF0ZSI6WzEwLDEwXX0sZmFsc2UsW10sWzIwMCwwLDBdLFs0MDAsMCwwXV1dXQ.3\",{\"earlier_count\":0,\"at\":\"2027-03-01T09:00:00.002252Z\"}]}}",
 "entry/title/own-uqYT4Tgyh1W-NQB6KaaD7aq-nzUsLrfei85yTcqmUWA": "{\"id\":\"own-uqYT4Tgyh1W-NQB6KaaD7aq-nzUsLrfei85yTcqmUWA\",\"fact\":{\"titled\":\"First\"}}",
 "entry/title/own-uqYT4Tgyh1W-NQB6KaaD7aq-nzUsLrfei85yTcqmUWA.2": "{\"id\":\"own-uqYT4Tgyh1W-NQB6KaaD7aq-nzUsLrfei85yTcqmUWA.2\",\"fact\":{\"titled\":\"Second\"}}",
 "entry/wrap/40/own-uqYT4Tgyh1W-NQB6KaaD7aq-nzUsLrfei85yTcqmUWA.2": "{\"id\":\"own-uqYT4Tgyh1W-NQB6KaaD7aq-nzUsLrfei85yTcqmUWA.2\",\"fact\":{\"wrap\":[40,[{\"at\":{\"x\":-200,\"y\":0},\"notch\":0},{\"at\":{\"x\":0,\"y\":0},\"notch\":0},{\"at\":{\"x\":240,\"y\":0},\"notch\":0}]]}}",
 "entry/wrap/80/own-uqYT4Tgyh1W-NQB6KaaD7aq-nzUsLrfei85yTcqmUWA": "{\"id\":\"own-uqYT4Tgyh1W-NQB6KaaD7aq-nzUsLrfei85yTcqmUWA\",\"fact\":{\"wrap\":[80,[{\"at\":{\"x\":-200,\"y\":0},\"notch\":0},{\"at\":{\"x\":0,\"y\":0},\"notch\":0},{\"at\":{\"x\":200,\"y\":0},\"notch\":0}]]}}"
}
