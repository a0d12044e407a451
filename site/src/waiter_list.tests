test in_words {
  -5m       => "under a minute"
  59s       => "under a minute"
  1m        => "1 minute"
  1h - 1s   => "59 minutes"
  1h        => "1 hour"
  24h - 1s  => "23 hours"
  24h       => "1 day"
  72h - 1s  => "2 days"
  24h * 400 => "400 days"
}
