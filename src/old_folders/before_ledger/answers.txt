/members {"items":[{"id":"m0668a13e0832e0e8ba8e8ad33192eddd","name":"chair","role":"chair"},{"id":"m0668a13e0a296caa77b147d41ddc214e","name":"ann","role":"volunteer"},{"id":"m0668a13e0a7c4696d2e34bc146ef8744","name":"bob","role":"volunteer"},{"id":"m0668a13e0ac3541edde21d14f298811f","name":"cyd","role":"volunteer"},{"id":"m0668a13e0b162e24acf7a982ce08e433","name":"eve","role":"editor"}],"next":null}
/browsers {"items":[{"name":"chrome","engine":"blink"},{"name":"edge","engine":"blink"},{"name":"firefox","engine":"gecko"}],"next":null}
/builds {"items":[{"name":"chrome-1","browser":"chrome","retired":false},{"name":"edge-1","browser":"edge","retired":false},{"name":"firefox-1","browser":"firefox","retired":false}],"next":null}
/tests {"items":[{"name":"a","url":"https://tests.example/a","version":"v1","revision":1},{"name":"b","url":"https://tests.example/b","version":"v1","revision":1},{"name":"c","url":"https://tests.example/c","version":"v2","revision":2}],"next":null}
/features {"items":[{"name":"grid","title":"grid","tests":["a","b"]}],"next":null}
/report {"proven":[],"open":[{"feature":"grid","title":"grid","pair":[{"build":"chrome-1","engine":"blink"},{"build":"firefox-1","engine":"gecko"}],"runs_left":3,"doubtful":false,"needs_volunteers":["chrome-1","firefox-1"],"blocking_tests":[{"test":"a","failed_in":[],"disputed_in":["chrome-1"],"unrun_in":["firefox-1"],"suspect_in":[]},{"test":"b","failed_in":[],"disputed_in":[],"unrun_in":["firefox-1"],"suspect_in":[]}]}],"at_risk":[]}
/results?test=a {"test":"a","revision":1,"builds":[{"build":"chrome-1","verdict":"disputed","runs":[{"volunteer":"m0668a13e0a296caa77b147d41ddc214e","outcome":"passed"},{"volunteer":"m0668a13e0a7c4696d2e34bc146ef8744","outcome":"failed"}]}]}
/results?test=b {"test":"b","revision":1,"builds":[{"build":"chrome-1","verdict":"passed","runs":[{"volunteer":"m0668a13e0a296caa77b147d41ddc214e","outcome":"passed"}]}]}
/results?test=c {"test":"c","revision":2,"builds":[{"build":"edge-1","verdict":"failed","runs":[{"volunteer":"m0668a13e0a296caa77b147d41ddc214e","outcome":"passed"},{"volunteer":"m0668a13e0a296caa77b147d41ddc214e","outcome":"failed"},{"volunteer":"m0668a13e0a7c4696d2e34bc146ef8744","outcome":"failed"}]}]}
