# tokenizer
A table-driven tokenizer for small languages, as a Stet package. SPEC.md says what it's for.
