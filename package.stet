stet 55

limits bench/jobs.stet
  may read $2

limits test/encoding.stet
  may read $1
