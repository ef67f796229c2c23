# Units From Old Drawings

A UDP server that converts quantities from old drawings. So far it only answers `ping`.
