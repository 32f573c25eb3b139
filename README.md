# hubtime

Nudges an airline's flight times so that more passengers can connect at its hub. See SPEC.md.
