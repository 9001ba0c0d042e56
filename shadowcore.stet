// An invented processor core that guards calls and returns.

pub module
