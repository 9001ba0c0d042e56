# shadowcore

An invented processor core that guards calls and returns, as a Stet package. SPEC.md describes it.
