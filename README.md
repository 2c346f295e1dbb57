# Two Independent Passes

A conformance testing queue, as an HTTP service. SPEC.md describes it.
