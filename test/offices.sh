# The large scripts source this file.

# Writes office.json, for an office that's open on the first 28 days of some months of 2027. Express
# production takes 2 days, and delivery 1. Each argument sets one of the values below, as in
# `write_office counters=50 hours="08:00-12:00 13:00-17:00"`.
write_office() {
  echo | awk '{
    for (m = first_month; m <= last_month; m++) for (d = 1; d <= 28; d++)
      dates = dates (dates ? "," : "") sprintf("\"2027-%02d-%02d\"", m, d)
    times = split(hours, time, /[- ]/)
    printf "{\"shifts\":["
    for (c = 0; c < counters; c++) for (t = 1; t < times; t += 2) {
      printf "%s{\"counter\":\"%d\",\"dates\":[%s],", (c || t > 1 ? "," : ""), c, dates
      printf "\"opens\":\"%s\",\"closes\":\"%s\"}", time[t], time[t + 1]
    }
    print "],\"past_urgent\":[" past_urgent "],"
    print "\"policy\":{\"urgent_days\":" urgent_days ",\"spare_days\":" spare_days "},"
    printf "\"production\":{\"standard_days\":%d,", standard_days
    print "\"express_days\":2,\"delivery_days\":1}}"
  }' counters=10 hours=08:00-16:00 first_month=1 last_month=12 past_urgent=0 \
    urgent_days=7 spare_days=0 standard_days=30 "$@" > office.json
}
