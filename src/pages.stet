// Page ranges. Page numbers can be compared only within one volume.
import json { Json }
import ./words { Name }

pub type Page = Int where 1 <= it <= 1_000_000

// Both ends are included.
pub data Pages { volume: Name, first: Page, last: Page } where first <= last
pub Pages is Json
