// An invented processor core that guards calls and returns. Write a program with a Builder, run it
// on a Machine, and read the Violation if the core refuses an instruction.

pub module

// The programs that this runs are often hostile, and none may crash the host by accident.
must only panic explicitly

import ./core/builder
import ./core/code
import ./core/history
import ./core/machine
import ./core/tracer
import ./core/violation

pub type Word = code.Word
pub type Register = code.Register
pub type Program = code.Program
pub type Site = code.Site

pub type Builder = builder.Builder
pub type BuildError = builder.BuildError

pub type Machine = machine.Machine
pub type Outcome = machine.Outcome
pub type Tracing = tracer.Tracing

pub type Violation = violation.Violation
pub type Kind = violation.Kind
pub type Expected = violation.Expected
pub type Actual = violation.Actual
pub type Protected = violation.Protected
pub type Call = violation.Call
pub type Waiting = violation.Waiting
pub type Event = violation.Event
pub type Action = history.Action

pub type Cause = violation.Cause
pub type BadReturn = violation.BadReturn
pub type Writer = violation.Writer
pub type BadToken = violation.BadToken
pub type Ending = violation.Ending
pub type Reason = violation.Reason
pub type Culprit = violation.Culprit
pub type CulpritKind = violation.CulpritKind
