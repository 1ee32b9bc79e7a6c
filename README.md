# Eight Fingers, Eight Wishes

A terminal game about making wishes to a lazy devil. SPEC.md has the brief.
