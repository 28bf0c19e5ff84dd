# Notes

## Open questions
- **When is a second reading of a paste plausible?** SPEC.md doesn't say. Here, a lone `.` or `,` that could mark either a group or the fraction gives two readings. There's one exception: if the text is grouped just as this field groups it, and the other reading has more places than the field allows, the field's own reading is taken. So a dollar field with two places takes `1,234`, and refuses `1.234`. With three places it refuses both.
- **Does committing a number outside the range clamp it, or refuse it?** Here it's clamped, and the result says so and holds what was typed.

## Rules that must always hold
1. When separators move, the same digits stay before my caret.
2. The number that the program gets is exactly the one that I see. Nothing is rounded.
3. If my paste could mean two numbers, I'm shown both, and neither is picked for me.
4. The range never stops me from typing.
5. After I commit or step, the number is in range, and committing never changes one that already was.
6. A step moves my number by exactly the step, and a held button goes as far on a slow machine as on a fast one.
7. A key or a paste that's refused leaves my entry as it was.
