// Lines up two ways of cutting the same text into tokens, and moves spans and labels between them.

pub module

import ./core/groups
import ./core/span

pub type Span = span.Span
pub type Group = groups.Group
