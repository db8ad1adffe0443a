# variants

Counts and numbers the versions of a math exercise that have tidy answers, and finds which
condition is throwing most of them away.
