# Notes

## Open questions
- **How far does the manager's override reach?** The spec gives it only for spacing. So it takes the place of the consent of a station whose spacing gets worse, even if that station's frozen stretch is touched too. It never replaces a supplier's consent, or that of a station whose spacing is no worse.
- **Is ordering new cars a "change"?** It's taken not to be. New cars join the end of the sequence and need nobody's consent, even if they break a spacing limit there.
- **How does a pulled car come back?** The spec doesn't say, so there's a fourth kind of request, `reinstate`, which is reviewed like the others.

## Rules that must always hold
1. Every ordered car appears exactly once, in the sequence or on hold.
2. Cars already on the line never move.
3. No change worsens a station's spacing without that station's consent or the plant manager's override.
4. No change touches a station's or a supplier's frozen stretch unasked.
5. A consent counts only for what was shown to whoever gave it, and nobody answers for someone else.
6. Everyone whom a change disturbs gets a correction notice.
