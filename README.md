# Counting Sheep From Scratch

Invent number words while a shepherd works out your system. SPEC.md has the brief.
