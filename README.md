# Commercial Break Packer

An HTTP service that keeps a channel's commercial breaks, and packs 25 fps spots into them at
29.97 fps drop-frame. SPEC.md describes it.
