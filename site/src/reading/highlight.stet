// The stretches of a line that were used in reading it. The page colors each by its role, and dims
// the rest.
import ./tokens/tokens { Span }

pub type Role = amount | name | total | operator | label | heading | comment | uncounted

pub data Highlight { span: Span, role: Role }
