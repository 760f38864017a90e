stet 55

limits bench/jobs.stet
  may read $2
