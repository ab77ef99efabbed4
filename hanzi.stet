// Converts between Simplified and Traditional Chinese, with tables that the caller supplies.

pub module
