{"now":781,"tank":{"capacity":10000,"levels":{"start":60,"stop":90},"water":[{"liters":4732,"pumped_at":0},{"liters":600,"pumped_at":578},{"liters":600,"pumped_at":579},{"liters":600,"pumped_at":580},{"liters":600,"pumped_at":581},{"liters":600,"pumped_at":582},{"liters":38,"pumped_at":583}],"is_pumping":false},"mains":{"pipes":[{"feeder":"tank","water":[{"liters":25,"pumped_at":0}],"passed":4317},{"feeder":{"end_of":0},"water":[{"liters":49,"pumped_at":0}],"passed":2354}]},"streets":[{"name":"Church St","place":{"east":1,"south":0},"plan":{"diameter":"mm25","meters":50,"homes":10,"daily_liters_per_home":400,"flush_minutes":10},"hydrant":"shut","record":{"tap_age":780,"oldest_age":780,"flushed_liters":44,"hydrant_liters":0,"last_flush":{"liters":44,"outcome":{"holding":[1,1]}},"history":{"past":[{"oldest_age":719,"flushed_liters":44}],"current":{"oldest_age":780,"flushed_liters":0}}}},{"name":"High St","place":{"east":2,"south":0},"plan":{"diameter":"mm25","meters":100,"homes":10,"daily_liters_per_home":400,"flush_minutes":10,"flush_every":2},"hydrant":{"flushing":4},"record":{"tap_age":780,"oldest_age":780,"flushed_liters":484,"hydrant_liters":44,"last_flush":{"age_before":779,"liters":44,"outcome":"running"},"history":{"past":[{"oldest_age":719,"flushed_liters":440}],"current":{"oldest_age":780,"flushed_liters":44}}}}],"ledger":{"pumped":12112,"used":3740,"flushed":528,"drained":0,"unmet":0},"tank_history":{"past":[{"oldest_age":719,"flushed_liters":0}],"current":{"oldest_age":780,"flushed_liters":0}},"streets_laid":2}
8c661aaa
