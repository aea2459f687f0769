# A Text and Its Variants

An HTTP service that publishes a text from several manuscripts. SPEC.md describes it.
