// Sample values that the tests share.
import ./ranges { Amount, Range }

pub fn span(low: Amount, high: Amount) -> Range { Range { low, high } }
