// A week of weather, as far as it has gone.
import json { Json }
import ./weather { Weekday }
import ./wishes { Wish }

pub const length = 7
pub const most_changes = 3

pub type Stars = Int where 0 <= it <= length

// For each night that has been played, the wishes that it missed.
pub data Week is Json { missed: List<List<Wish>> = [] } where missed.size <= length

// It's none once Sunday night has been played.
pub fn Week.tonight(self) -> Weekday? { Weekday.all.get(@missed.size) }

pub fn Week.is_over(self) -> Bool { @tonight() is none }

pub fn Week.stars(self) -> Stars { @missed.count(night => night.is_empty()) }
