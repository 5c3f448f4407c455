# Notes

## Open questions
- SPEC.md says that the packed data is never longer than the assets laid end to end. That's taken to
  mean the assets' bytes alone. The header, the directory and the names come on top, so a cartridge
  of assets that share little is larger than they are.

## Rules that must always hold
1. Every asset reads back as one unbroken slice of the cartridge, identical to the original.
2. The packed data is never longer than the assets laid end to end.
3. An asset that's found whole inside another takes no room, and the rest are joined longest overlap
   first.
4. A cartridge that's truncated, or whose directory points outside it, is refused. No cartridge
   crashes the tool.
5. The report names the assets that share bytes, all of them and no others.
6. Extracting never replaces a file of mine, or writes outside the folder that I named.
7. Twenty thousand assets totalling a few megabytes pack in seconds, whatever their bytes are.
