// Where each window's passage is, in its window and in the joined list.

import ./span { Span }

// Both spans are of the same tokens.
pub data Passage { window_size: Size, in_window: Span, in_joined: Span }
