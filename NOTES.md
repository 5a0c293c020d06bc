# Notes

## Open questions about the spec
- **May a spread hold pages of two chapters?** Here it may not. If it could, the pairing would depend on every earlier chapter, and pages would swap sides as those were measured. So a comic goes in as one chapter with an offset for each picture, and not as a chapter for each picture.
- **Do the spreads that queued turns go past count as shown?** Three queued turns end three spreads on, as they would have without the wait. The spreads on the way are handed to the caller in order, and it decides whether to flick through them.
- **Is a double-width picture one page or two?** Here it's one page that fills a spread. With one page on screen it's still shown whole, and the caller scales it.
- **Does "chapter lengths change" mean pages or content?** Both are handled.

## Rules that must always hold
1. However often I change the type size or rotate the screen, the same character stays on screen until I turn or jump.
2. Turning forward through the book shows me every page exactly once, in order.
3. A double-width picture is never split across two spreads, and never shares one.
4. A turn that has to wait isn't lost: I end up where I would have if nothing had needed measuring.
5. I never see pages that were measured for an earlier size or an earlier text.
6. When text is added or removed elsewhere, I keep my character.
7. My page number is never beyond the page count, and both are exact once the whole book is measured.
