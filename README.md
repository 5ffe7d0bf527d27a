# digitsets

Sets of whole numbers that are described by their digits and remainders. SPEC.md has the brief.
